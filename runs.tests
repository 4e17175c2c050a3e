// Returns runs of these sizes that are in no merge.
pub fn free_slots(sizes: [Size]) -> List<Slot> {
  sizes.map(bytes => Slot { run: Run { id: 0, bytes } })
}
