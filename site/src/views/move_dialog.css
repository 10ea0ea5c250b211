p { margin: 0; overflow-wrap: anywhere }
select { width: 100%; min-width: 0 }

fieldset { display: grid; gap: 0.5rem; min-width: 0 }
.partner span { min-width: 0; overflow-wrap: anywhere }
.partner small { display: block }
