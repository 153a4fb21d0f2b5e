import server/scenarios
import /src/company { with_company }
import /src/scenes

with scenarios

test "a definition can be removed only when nothing live or in the trash uses it" {
  with_company(company => {
    admin = company.admin
    expect admin.delete("/types/invoice").text_at("error") == "in_use"  // by the link `bills`
    expect admin.delete("/links/bills").status() == 204
    expect admin.delete("/types/invoice").status() == 204
    expect admin.delete("/types/invoice").status() == 404

    expect admin.delete("/links/works_on").text_at("error") == "in_use"
    entry = company.trash(company.bo)
    expect admin.delete("/links/works_on").text_at("error") == "in_use"
    expect admin.delete("/trash/{entry}").status() == 204
    expect admin.delete("/links/works_on").status() == 204

    cy = company.add("person", "Cy")
    expect admin.delete("/types/person").text_at("error") == "in_use"
    last = company.trash(cy)
    expect admin.delete("/types/person").text_at("error") == "in_use"
    expect admin.delete("/trash/{last}").status() == 204
    expect admin.delete("/types/person").status() == 204
  })
}

test "a field keeps its kind while the trash has values in it" {
  with_company(company => {
    entry = company.trash(company.acme)
    fields = each(`{}`, `{"name":{"kind":"number"}}`)
    expect scenes.put_type(company.admin, "project", fields).text_at("error") == "in_use"
    expect company.admin.delete("/trash/{entry}").status() == 204
    expect scenes.put_type(company.admin, "project", fields).status() == 200
  })
}
