.picture { align-self: center; padding: 0.5rem }

/* On a phone, this keeps the machine next to its chart and readings. */
.panel { order: 2; --columns: 1fr 1.2fr 1.15fr }
