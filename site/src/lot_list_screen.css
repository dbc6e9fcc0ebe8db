.row-link { overflow-wrap: anywhere }
