h2 { overflow-wrap: anywhere }
.hint { font-size: 0.8125rem }
