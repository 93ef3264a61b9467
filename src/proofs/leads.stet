// Why a cluster that takes every dish it can is never a part of another.
part of leads

// Any two of these dishes are close, and no other dish is close to them all.
spec fn Leads.is_full_cluster(self, cluster: [Int]) -> Bool {
  cluster.size >= 2
    and @is_in_table_order(cluster)
    and (every a in cluster {
      every b in cluster { a == b or @are_close(a, b) }
    })
    and every dish in 0..@rows.size {
      any member in cluster { not @are_close(dish, member) }
    }
}

spec fn Leads.are_full_clusters(self, clusters: [List<Int>]) -> Bool {
  every cluster in clusters { @is_full_cluster(cluster) }
}

spec fn are_distinct(clusters: [List<Int>]) -> Bool {
  every later in 0..clusters.size {
    every earlier in 0..later {
      not is_part_of(clusters[earlier], clusters[later])
        and not is_part_of(clusters[later], clusters[earlier])
    }
  }
}

proof fn a_new_pair_makes_a_new_cluster(
  leads: Leads,
  clusters: [List<Int>],
  cluster: [Int],
  a: Int,
  b: Int,
) {
  require leads.are_full_clusters(clusters),
    are_distinct(clusters),
    not share_a_cluster(clusters, a, b)
  require leads.is_full_cluster(cluster), cluster.has(a), cluster.has(b)
  claim are_distinct(clusters + [cluster])

  prove every other in clusters {
    not is_part_of(cluster, other) and not is_part_of(other, cluster)
  } by {
    a_full_cluster_has_no_more(leads, other, cluster, a)
  }
}

proof fn a_full_cluster_has_no_more(leads: Leads, part: [Int], whole: [Int], dish: Int) {
  require leads.is_full_cluster(part), leads.is_full_cluster(whole), whole.has(dish)
  claim if is_part_of(part, whole) { part.has(dish) }
}
