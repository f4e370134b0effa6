.alert { margin: 0; outline: none }
.why { display: grid; justify-items: start; gap: 0.5rem; min-width: 0; overflow-wrap: anywhere }
p, ul, li { margin: 0 }
ul { display: grid; gap: 0.2rem; padding: 0; list-style: none }
