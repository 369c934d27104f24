// The routes for the machine's partitions.
import error
import json { Json }
import server/http { Request, Response, SignedIn }
import server/verbs { Verbs }
import ./access { ContractStaff }
import ./names { Name }
import ./state { database, Partition }

pub fn add_routes(edit router: http.Router<Text>) {
  router.read("GET /partitions", list)
  router.write("PUT /partitions/:partition", save)
  router.write("DELETE /partitions/:partition", delete)
}

data PartitionList is Json { partitions: List<Text> }

fn list(_: SignedIn<Text>, request: Request) -> PartitionList {
  database.read(request, state => PartitionList { partitions: state.partitions.all().keys() })
}

fn save(staff: ContractStaff, request: Request, partition: Name) -> Response {
  staff.write(request, state => state.partitions.put(partition, Partition {}))
}

fn delete(staff: ContractStaff, request: Request, partition: Name) -> Response {
  staff.write(request, state => {
    if not state.partitions.has(partition) { fail error.not_found() }
    if state.uses_partition(partition) { fail error.conflict("The partition is still in use.") }
    state.partitions.remove(partition)
  })
}
