@media (width >= 64rem) { .outcome { display: block; min-width: 16rem } }
.alert p { overflow-wrap: anywhere }
