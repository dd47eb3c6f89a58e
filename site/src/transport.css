.transport { display: flex; flex-wrap: wrap; align-items: center; gap: 0.5rem 1rem }
.row { --gap: 0.15rem }

.play { min-width: 10.5rem; height: 2.7rem; border-radius: 2rem; font-size: 1rem }
.play :global(svg) { fill: currentColor }

label { display: flex; align-items: center; gap: 0.5rem; font-weight: 400 }
input { width: 6rem }
select { width: auto }
