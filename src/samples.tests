// Short ways to write tables in tests.
import ./hosts { Mount, Propagation, Shared, Slave }

pub fn peer(group: Int, master: Int? = none) -> Propagation { :shared(Shared { group, master }) }

pub fn slave_of(master: Int) -> Propagation { :slave(Slave { master }) }

pub fn root_mount(propagation: Propagation) -> Mount { Mount { id: 1, path: "/", propagation } }

pub fn mount(id: Int, parent: Int, path: Str, propagation: Propagation, root: Str = "/") -> Mount {
  Mount { id, parent, path, root, propagation }
}
