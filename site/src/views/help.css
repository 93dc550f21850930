h2 { outline: none }
h2 + p { color: inherit }
