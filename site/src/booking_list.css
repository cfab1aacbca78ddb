.bookings { grid-column: 1 / -1 }
header { align-items: center }
.actions { display: flex }
