p { margin: 0 }
.place { max-width: none; flex-wrap: nowrap; white-space: nowrap }
.place progress { flex: 1 }
.given { font-size: 1.25rem }
