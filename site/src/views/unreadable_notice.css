.unreadable { display: grid; gap: 0.5rem; margin-bottom: 1rem }
p, ul, li { margin: 0; padding: 0 }
ul { display: grid; gap: 0.35rem }
li { display: flex; flex-wrap: wrap; align-items: center; gap: 0.5rem }

@media print { .unreadable { display: none } }
