// Tells which names are the same entity, and which are blank.

part of sweeps

// What every spelling of one entity has in common.
type EntityKey { bytes: List<u8> }

fn Entity.key(self) -> EntityKey {
  claim result == key_of(self)

  kept = Text(self).bytes.filter(byte => not is_spacing(byte))
  EntityKey { bytes: kept.lower_ascii() }
}

fn Entity.is_blank(self) -> Bool { Text(self).bytes.all(byte => is_spacing(byte)) }

// This isn't `is_space`, which would take a form feed too.
fn is_spacing(byte: u8) -> Bool { byte is ' ' | '\t' | '\r' | '\n' }
