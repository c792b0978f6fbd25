h2, p { margin: 0 }
h2:focus { outline: none }
.alert { overflow-wrap: anywhere }
footer { display: flex; flex-wrap: wrap; justify-content: end; gap: 8px }
