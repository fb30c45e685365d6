.total { font-weight: 700 }
.note { display: block }
