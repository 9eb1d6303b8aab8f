// Why higher totals reach every level that lower ones do.

part of totals

pub proof fn higher_totals_count_as_many<K: Key>(
  scale: Scale,
  larger: Map<K, Int>,
  smaller: Map<K, Int>,
  level: Int,
) {
  require covers(larger, smaller)

  claim count_toward(scale, larger.values(), level) >= count_toward(scale, smaller.values(), level)

  few = smaller.entry_list().filter(entry => scale.meets(entry.value, level))
  many = larger.entry_list().filter(entry => scale.meets(entry.value, level))
  pigeonhole(few, entry => entry.key, many.map(entry => entry.key))
}
