.passengers { display: grid; grid-template-columns: minmax(0, 1fr); gap: 12px; margin-top: 20px; outline: none }
h2 { margin: 0 }
.passengers :global(b) { overflow-wrap: anywhere }
button.icon { margin-inline: 0 }
