h2 { outline: none }
#help-title + p { color: inherit }
