.bar { display: flex; flex-direction: column-reverse; margin: 0; padding: 0; list-style: none }
li { display: grid; align-items: center; height: var(--lane); margin: 0 }

.astray :global(.glass)::before { outline: 2px solid var(--coral); outline-offset: 2px }
