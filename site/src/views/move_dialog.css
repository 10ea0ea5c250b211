p { margin: 0; overflow-wrap: anywhere }
select { width: 100%; min-width: 0 }
