// Short ways to write tables and scripts in tests.
import ./hosts { Mount, Propagation, Shared, Slave }
import ./scripts { Kind, Make, Removal, Step, Transfer }

pub fn peer(group: Int, master: Int? = none) -> Propagation { :shared(Shared { group, master }) }

pub fn slave_of(master: Int) -> Propagation { :slave(Slave { master }) }

pub fn root_mount(propagation: Propagation) -> Mount { Mount { id: 1, path: "/", propagation } }

pub fn mount(id: Int, parent: Int, path: Str, propagation: Propagation, root: Str = "/") -> Mount {
  Mount { id, parent, path, root, propagation }
}

pub fn bind(source: Str, target: Str) -> Step { :bind(Transfer { source, target }) }

pub fn rbind(source: Str, target: Str) -> Step { :rbind(Transfer { source, target }) }

pub fn move(source: Str, target: Str) -> Step { :move(Transfer { source, target }) }

pub fn unmount(target: Str) -> Step { :unmount(Removal { target }) }

pub fn make(kind: Kind, target: Str) -> Step { :make(Make { kind, target }) }
