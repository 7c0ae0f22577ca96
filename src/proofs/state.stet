// Why the stored contracts are always sound.
part of state

// `State.rules` proves that every change keeps it true.
pub proof fn starts_with_sound_contracts() { claim State {}.has_sound_contracts() }
