// The page on which members upload traces and read reports. It calls the same routes as a script.
import server/http { Anyone }
import server/verbs { Verbs }

const markup: Literal = embed "page/index.html"
const script: Literal = embed "page/page.js"

pub fn add_routes(edit router: http.Router<Text>) {
  router.read("GET /", (_: Anyone) => http.asset("text/html; charset=utf-8", markup))
  router.read("GET /page.js", (_: Anyone) => http.asset("text/javascript; charset=utf-8", script))
}
