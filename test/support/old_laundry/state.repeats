nўrгЎAX%YкѕЉ>пI{це[?KъЎщxUА–uZё