// A game as it's saved. Everyone in the game may see all of this, since its secrets are in other
// tables.

pub data Game { clerk_id: Text, opened_at: Moment }
