
2159750089 8076 17 2 5075
