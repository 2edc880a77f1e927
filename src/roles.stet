// Each account has one role, which is saved as its rank. Only the manager is above the others, so
// what a role may do is in `has_duty`, and doesn't follow from its rank.

pub table Role | label: Str {
  viewer       | "Viewer"
  driver       | "Lift driver"
  inspector    | "Inspector"
  clerk        | "Gate clerk"
  manager      | "Manager"
}

// A saved rank can't change its meaning, so the gap leaves room for new roles.
pub table Role.rank(self) -> Int {
  :viewer    => 0
  :driver    => 1
  :inspector => 2
  :clerk     => 3
  :manager   => 9
}

pub table with_rank(rank: Int) -> Role {
  1    => :driver
  2    => :inspector
  3    => :clerk
  9    => :manager
  else => :viewer
}

claim every role: Role { with_rank(role.rank()) == role }

pub type Duty = lift | inspect | run_gate | keep_orders | read_history | read_orders | manage

pub table has_duty(role: Role, duty: Duty) -> Bool {
  :viewer    | _             => false
  :manager   | _             => true
  :driver    | :lift         => true
  :inspector | :inspect      => true
  :clerk     | :run_gate     => true
  :clerk     | :keep_orders  => true
  _          | :read_history => true
  _          | :read_orders  => true
  _          | _             => false
}

pub fn may(rank: Int, duty: Duty) -> Bool {
  // The rules and the mutations both ask this, so no other claim would notice a mistake in it.
  claim if result and rank != Role.manager.rank() {
    match duty {
      :lift => rank == Role.driver.rank()
      :inspect => rank == Role.inspector.rank()
      :run_gate | :keep_orders => rank == Role.clerk.rank()
      :read_history | :read_orders => rank != Role.viewer.rank()
      :manage => false
    }
  }

  // Nor is anyone refused their own job.
  claim if rank == Role.manager.rank() { result }
  claim if rank == Role.driver.rank() and duty is :lift | :read_history | :read_orders { result }
  claim if rank == Role.inspector.rank() and duty is :inspect | :read_history | :read_orders {
    result
  }

  claim if rank == Role.clerk.rank()
      and duty is :run_gate | :keep_orders | :read_history | :read_orders {
    result
  }

  has_duty(with_rank(rank), duty)
}
