// Replies that several routes share.
import json { Json }

// The reply to a POST, with the id of what it added.
pub data Added is Json { id: Int }
