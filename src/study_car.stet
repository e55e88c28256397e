// The routes with which an installer describes the household's car.
import error
import server/http { Request, Response, SignedIn }
import server/verbs { Verbs }
import ./access
import ./car { Car, CarFields }
import ./state { database }
import ./study { Study, invalid }

pub fn add_routes(edit router: http.Router<Text>) {
  router.write("PUT /studies/:id/car", set)
  router.read("GET /studies/:id/car", show)
  router.write("DELETE /studies/:id/car", delete)
}

fn set(caller: SignedIn<Text>, request: Request, id: Str, fields: CarFields) -> Response {
  database.write(request, caller, (state, _) => {
    permit = access.permit(state, caller, id)
    car = Car.of(fields) else fail invalid("start_kwh", "must not be above battery_kwh")
    permit.save(edit state, Study { ..permit.study, car })
    http.json_of(200, fields)
  })
}

fn show(caller: SignedIn<Text>, request: Request, id: Str) -> CarFields {
  database.read(request, state => error.found(access.permit(state, caller, id).study.car))
}

fn delete(caller: SignedIn<Text>, request: Request, id: Str) -> Response {
  database.write(request, caller, (state, _) => {
    permit = access.permit(state, caller, id)
    _ = error.found(permit.study.car)
    permit.save(edit state, Study { ..permit.study, car: none })
    http.empty(204)
  })
}
