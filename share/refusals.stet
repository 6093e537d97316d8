// The page says this if it sees the change first, and otherwise the server does.
pub const orders_changed = "The orders or prices have changed since this screen was drawn, so nothing was confirmed. Check the shares and the total, and confirm again."
