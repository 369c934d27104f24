// The routes for products: their price tiers, and the partitions that they run in.
import error
import json { Json }
import server/http { Request, Response, SignedIn }
import server/verbs { Verbs }
import ./access { ContractStaff }
import ./names { Name }
import ./pricing { Tiers }
import ./state { database, PartitionNames, Product }

pub fn add_routes(edit router: http.Router<Text>) {
  router.read("GET /products", list)

  // allow(mass-assignment): contract staff set every field of a product.
  router.write("PUT /products/:product", save)
  router.write("DELETE /products/:product", delete)
}

data NamedProduct is Json { name: Text, partitions: PartitionNames, tiers: Tiers }
data ProductList is Json { products: List<NamedProduct> }

fn list(_: SignedIn<Text>, request: Request) -> ProductList {
  database.read(request, state => {
    products = state.products.all().to_list().map(((name, product)) => {
      NamedProduct { name, partitions: product.partitions, tiers: product.tiers }
    })

    ProductList { products }
  })
}

fn save(staff: ContractStaff, request: Request, product: Name, terms: Product) -> Response {
  staff.write(request, state => {
    for at, name in terms.partitions { state.check_partition(name, "partitions[{at}]") }
    state.products.put(product, terms)
  })
}

fn delete(staff: ContractStaff, request: Request, product: Name) -> Response {
  staff.write(request, state => {
    if not state.products.has(product) { fail error.not_found() }
    state.products.remove(product)
  })
}
