.examples { --gap: .375rem }
.pair { display: grid; grid-template-columns: repeat(auto-fit, minmax(13rem, 1fr)); gap: 1rem }
.examples small { flex-basis: 100% }
