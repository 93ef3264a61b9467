// Finds the favorites and the dishes that are too close to call, from which pairs' leads are clear.
// Dishes are numbered in the table's order. Each pair has its own chance, so a dish can be clear of
// the next one, and still too close to one further down.
part proofs/leads

pub data Lead { adjusted_gap: Size, is_clear: Bool }

// Each dish has a row, with the lead over it of each dish that's ahead of it.
pub type Leads { pub readonly rows: List<List<Lead>> }
  claim every behind, row in @rows { row.size == behind }

pub fn Leads.new(take rows: List<List<Lead>>) -> Leads {
  proved require every behind, row in rows { row.size == behind }

  Leads { rows }
}

// Each of the first `count` dishes is clear of every dish after them.
pub spec fn Leads.are_clear_after(self, count: Int) -> Bool {
  every behind in max(count, 0)..@rows.size {
    every ahead in 0..count { @rows[behind][ahead].is_clear }
  }
}

// Counts the fewest leading dishes that are clear of the rest. It's 0 if they'd be more than half
// of the menu.
pub fn Leads.count_favorites(self) -> Size {
  claim 2 * result <= @rows.size and @are_clear_after(result)
  claim every count in 1..@rows.size / 2 + 1 {
    if @are_clear_after(count) { 1 <= result <= count }
  }

  for count in 1..@rows.size / 2 + 1 {
    if @rows[count..].all(row => row[..count].all(lead => lead.is_clear)) { return count }
  }

  0
}

// These are two different dishes, and the lead of one over the other isn't clear.
spec fn Leads.are_close(self, a: Int, b: Int) -> Bool {
  (0 <= a < b < @rows.size and not @rows[b][a].is_clear)
    or (0 <= b < a < @rows.size and not @rows[a][b].is_clear)
}

fn Leads.is_close_pair(self, a: Int, b: Int) -> Bool {
  claim result == @are_close(a, b)

  a != b and not @rows[max(a, b)][min(a, b)].is_clear
}

spec fn share_a_cluster(clusters: [List<Int>], a: Int, b: Int) -> Bool {
  any cluster in clusters { cluster.has(a) and cluster.has(b) }
}

spec fn is_part_of(cluster: [Int], other: [Int]) -> Bool {
  every dish in cluster { other.has(dish) }
}

// Returns a cluster for each "Too close to call" line: dishes among which no lead is clear.
// Clusters can overlap, since a dish may be close to two others while they're clearly apart.
pub fn Leads.too_close_to_call(self) -> List<List<Int>> {
  // Two dishes share a cluster exactly when the lead between them isn't clear.
  claim every behind in 0..@rows.size {
    every ahead in 0..behind {
      share_a_cluster(result, ahead, behind) == not @rows[behind][ahead].is_clear
    }
  }

  // No cluster is a single dish, or a part of another cluster.
  claim every cluster in result { cluster.size >= 2 and @is_in_table_order(cluster) }
  claim every later in 0..result.size {
    every earlier in 0..later {
      not is_part_of(result[earlier], result[later])
        and not is_part_of(result[later], result[earlier])
    }
  }

  var clusters = List<List<Int>>()
  for first in 0..@rows.size {
    invariant every ahead in 0..first {
      every behind in ahead + 1..@rows.size {
        if @are_close(ahead, behind) { share_a_cluster(clusters, ahead, behind) }
      }
    }

    for second in first + 1..@rows.size {
      if @is_close_pair(first, second)
          and not clusters.any(cluster => cluster.has(first) and cluster.has(second)) {
        cluster = @cluster_around(first, second)
        proof a_new_pair_makes_a_new_cluster(self, clusters, cluster, first, second)
        clusters.push(cluster)
      }
    }
  }

  clusters
}

spec fn Leads.is_in_table_order(self, cluster: [Int]) -> Bool {
  every later in 0..cluster.size {
    0 <= cluster[later] < @rows.size
      and every earlier in 0..later { cluster[earlier] < cluster[later] }
  }
}

// Each other dish joins the pair in turn, if it's too close to all that have so far.
fn Leads.cluster_around(self, first: Int, second: Int) -> List<Int> {
  proved require @are_close(first, second)
  claim @is_full_cluster(result) and result.has(first) and result.has(second)

  var cluster: List<Int> = [first, second]
  for dish in 0..@rows.size {
    invariant cluster.size >= 2 and cluster[0] == first and cluster[1] == second
    invariant every later in 0..cluster.size {
      every earlier in 0..later { @are_close(cluster[earlier], cluster[later]) }
    }

    invariant every done in 0..dish {
      any member in cluster { not @are_close(done, member) }
    }

    if cluster.all(member => @is_close_pair(dish, member)) { cluster.push(dish) }
  }

  cluster.sort()
  cluster
}
