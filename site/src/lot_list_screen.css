.row-link { overflow-wrap: anywhere }
form { align-content: space-between }
