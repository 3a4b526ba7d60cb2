// A piece is all that a skywatcher composes. It's what is saved, shared and undone.
import json { Json }
import ./ring { Ring }
import ./scale { Scale }
import ./system { System }

pub data Piece { system: System, ring: Ring, scale: Scale }
pub Piece is Json
