.newcomers, .held { overflow-wrap: anywhere }
.held span { font-weight: 400 }
