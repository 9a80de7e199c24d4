import test_server { TestRequest, TestResponse }
import test_tabs { css, open_tab }

// A real server would need over 1,000 clues to take more than one call.
type FloodedServer { batches_left: Int = 3 }

const only_cy = """
  [\{"id": "1", "name": "Cy", "email": "cy@example.com", "role": "member",
    "is_invited": false, "is_disabled": true, "may_change": true}]
  """

fn reply(json: Str) -> TestResponse {
  TestResponse { status: 200, headers: [("content-type", "application/json")], body: json }
}

FloodedServer is Server {
  fn handle(edit self, request: TestRequest) -> TestResponse? {
    if request.path.contains("clear_posts") {
      @batches_left -= 1
      return reply("{@batches_left == 0}")
    }

    if request.path.contains("people/list") { return reply(only_cy) }
    if request.path.contains("is_admin") { return reply("false") }
    if request.path.contains("my_name") { return reply(`"Sam"`) }
    none
  }
}

test "clearing goes on until the server has finished" with test_tabs, Server = FloodedServer {} {
  tab = open_tab("/people")
  tab.click("Clear posts by cy@example.com")
  tab.click(css("dialog button", text: "Clear posts"))
  expect tab.is_visible("Cy's posts have been cleared.") and Server.batches_left == 0
}

test "a disabled member is labeled, and her buttons are together"
    with test_tabs, Server = FloodedServer {} {
  tab = open_tab("/people")
  expect tab.texts(css("li small")) == ["member, disabled"]
  expect tab.texts(css("li .actions button")) == ["Enable", "Clear posts"]
}
