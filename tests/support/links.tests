// Short ways to say which links of a simulated cluster are broken.
import /src/helpers { names }

// The members of most tests.
pub const five = "a b c d e"

// The position of one of them.
pub type Index = Int where 0 <= it <= 4

pub fn id_at(index: Int, ids: Str = five) -> Text { names(ids).keys()[index] }

// The first node of each pair listens to the second.
pub type Links = Set<(Text, Text)>

pub fn one_way(listeners: Str, speakers: Str) -> Links {
  var links = Links()
  for listener in names(listeners) {
    for speaker in names(speakers) {
      if listener != speaker { links.add((listener, speaker)) }
    }
  }

  links
}

pub fn both_ways(left: Str, right: Str) -> Links {
  one_way(left, right).union(one_way(right, left))
}

pub fn only_if(is_down: Bool, links: Links) -> Links {
  if is_down { links } else { Set() }
}

// What's wrong with a node. The first three break its link with one peer, and the rest all of its
// links.
pub type FaultKind = deaf_to_peer | unheard_by_peer | parted_from_peer | deaf | mute | cut_off

pub data Fault { kind: FaultKind, node: Index, peer: Index }

// The links that it breaks in a cluster with these members.
pub fn Fault.links(self, ids: Str = five) -> Links {
  node = id_at(@node, ids)
  peer = id_at(@peer, ids)
  match @kind {
    :deaf_to_peer => one_way(node, peer)
    :unheard_by_peer => one_way(peer, node)
    :parted_from_peer => both_ways(node, peer)
    :deaf => one_way(node, ids)
    :mute => one_way(ids, node)
    :cut_off => both_ways(node, ids)
  }
}
