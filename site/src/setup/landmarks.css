ul { margin: 0; outline: none }
ul:empty { display: none }
li div { overflow-wrap: anywhere }
li span { display: flex }
small b { color: var(--query) }
