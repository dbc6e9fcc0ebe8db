hgroup { overflow-wrap: anywhere }
.summary { --total-size: 1.9rem }
.summary p { max-width: none; margin: 0 }
