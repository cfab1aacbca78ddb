.bookings { grid-column: 1 / -1 }
header { align-items: center }

/* The gap keeps a finger that just misses the pencil from cancelling the booking. */
.actions { display: flex; gap: 0.75rem }

/* A name wraps before it would push its buttons out of sight. */
.cargo {
  display: block;
  width: max-content;
  max-width: calc(100vw - 11rem);
  overflow-wrap: anywhere;
  white-space: normal;
}
