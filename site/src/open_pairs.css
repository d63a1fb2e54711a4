.open-pairs ul { columns: 18rem; margin: .5rem 0 0; padding: 0 }
.open-pairs li { display: grid; grid-template-columns: 6rem 1fr; place-items: center start; padding-block: .3rem; break-inside: avoid }
.open-pairs .link { height: auto; white-space: normal; text-align: start }
