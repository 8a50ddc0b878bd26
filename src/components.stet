// Which fault codes belong to each component, and who supplies it.
import error
import json { Json }
import server/http { Later, Request, Response }
import server/verbs { Verbs }
import ./access { Admin, Reader }
import ./names { Code, Name }
import ./options
import ./paging { Page }
import ./state { Component, ComponentTable, database }

pub fn add_routes(edit router: http.Router<Text>) {
  router.write("PUT /components/:name", put_component)
  router.write("DELETE /components/:name", remove)
  router.read("GET /components", list)
}

data Definition is Json { supplier: Name, codes: List<Code> }

fn put_component(admin: Admin, request: Request, name: Name, sent: Definition) -> Response {
  component = Component { supplier: sent.supplier, codes: Set.of(sent.codes) }
  database.write(request, admin, (state, _) => {
    if state.components.has_conflict(name, component) {
      fail error.conflict("Another component has one of these codes.", code: "code_taken")
    }

    status: u16 = if state.components.has(name) { 200 } else { 201 }
    state.components.put(name, component)
    http.json_of(status, reply_for(name, component))
  })
}

fn remove(admin: Admin, request: Request, name: Name) -> Response {
  database.write(request, admin, (state, _) => {
    if not state.components.has(name) { fail error.not_found() }
    state.components.remove(name)
    http.empty(204)
  })
}

pub data ComponentReply is Json { name: Text, supplier: Text, codes: List<Code> }

fn reply_for(name: Str, component: Component) -> ComponentReply {
  ComponentReply { name, supplier: component.supplier, codes: component.codes.keys() }
}

pub data ComponentsReply { components: List<ComponentReply>, next: Text? }
ComponentsReply is Json { writes_null = true }

fn list(reader: Reader, request: Request, sent: Later<Page>) -> ComponentsReply {
  wanted = options.read(request, sent)
  database.read(request, state => report(state.components, reader, wanted))
}

pub fn report(components: ComponentTable, reader: Reader, wanted: Page) -> ComponentsReply {
  claim if reader.supplier is some(name) {
    every shown in result.components { shown.supplier == name }
  }

  page = components.all().page(wanted.from, wanted.limit, (name, component) => {
    if reader.may_see(component) { some(reply_for(name, component)) } else { none }
  })

  ComponentsReply { components: page.items, next: page.next }
}
