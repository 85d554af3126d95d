.customer { padding-block: .375rem }
.customer a { font-weight: 600 }
