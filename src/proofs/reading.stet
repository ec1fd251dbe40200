// Why the names still print differently once the leavers are listed apart.
part of reading

// The last of `all` has been put in among some of the others.
proof fn one_more_name(all: [Text], before: [Text], at: Int, after: [Text]) {
  require all.size > 0, print_differently(all), print_differently(before)
  require every name in before { all[..all.size - 1].has(name) }
  require 0 <= at <= before.size and after == before[..at] + [all[all.size - 1]] + before[at..]
  claim print_differently(after)
}
