ul { display: grid; grid-template-columns: repeat(auto-fill, minmax(16rem, 1fr)); gap: 0.3rem 1rem; margin: 0.5rem 0 0; padding: 0; list-style: none; outline: none }
li { display: grid; justify-items: start; margin: 0; line-height: 1.3 }
li .link { color: var(--ink); text-align: start; white-space: normal; overflow-wrap: anywhere }
small { font-size: 0.76rem }
