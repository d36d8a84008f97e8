// Why nodes that are in touch with each other pick the same group.
part of reachability

proof fn same_count(xs: [Id], f: fn(Id) -> Bool, ys: [Id], g: fn(Id) -> Bool) {
  require xs.all_distinct(id => id), ys.all_distinct(id => id)
  require every id in xs {
    if f(id) { ys.has(id) and g(id) }
  }

  require every id in ys {
    if g(id) { xs.has(id) and f(id) }
  }

  claim xs.count(f) == ys.count(g)

  filter_is(xs, f)
  filter_is(ys, g)
  pigeonhole(xs.filter(f), id => id, ys.filter(g))
  pigeonhole(ys.filter(g), id => id, xs.filter(f))
}
