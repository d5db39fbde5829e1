.help { display: grid; gap: 0.75rem }
h2, p, ol { margin: 0; outline: none }
ol { padding-left: 1.25rem }
li + li { margin-top: 0.4rem }
button { justify-self: end }
