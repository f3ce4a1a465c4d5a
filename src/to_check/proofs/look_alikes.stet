// Lemmas for the claims in look_alikes.stet.
part of look_alikes

spec fn are_unlike(kind: Kind, lists: [List<Text>]) -> Bool {
  every j in 0..lists.size {
    every i in 0..j {
      every one in lists[i] {
        every other in lists[j] { likeness(kind, key(one)) != likeness(kind, key(other)) }
      }
    }
  }
}

proof fn unlike_are_apart(kind: Kind, lists: [List<Text>], groups: [Group]) {
  require are_unlike(kind, lists), groups.size == lists.size
  require every i, group in groups { identical(group.labels, lists[i]) }
  claim are_apart(groups)
}
