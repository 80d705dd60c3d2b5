// The names that editors give for the parts of their template that aren't contents.
import json { Json }

// Ids and classes, in the order given.
pub data Ignored { names: List<Text> = [] }
pub Ignored is Json
