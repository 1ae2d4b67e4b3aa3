.booking-buttons { grid-column: 1 / -1; display: flex; flex-wrap: wrap; justify-content: end; gap: 0.5rem }
