import ./region as regions { Region }

const region = Region { left: 0, top: 0, width: 96, height: 48 }
const logo = File { path: "logo-48.png", format: :png, width: 48, height: 24, region }

test "a base is a folder, with or without its last slash" {
  expect url(logo, "/") == "/logo-48.png"
  expect url(logo, "") == "logo-48.png"
  expect url(logo, each("/img", "/img/")) == "/img/logo-48.png"
  expect url(logo, "https://cdn.test/q_80,f%20x") == "https://cdn.test/q_80,f%20x/logo-48.png"
}

test "the path goes at the end of a base, even after a query or a fragment" {
  expect url(logo, "/resize?src=") == "/resize?src=/logo-48.png"
  expect url(logo, "/img#a") == "/img#a/logo-48.png"
}

test "nothing in an address can split a srcset" {
  expect url(logo, "/my photos\n") == "/my%20photos%0A/logo-48.png"
  expect url(logo, ",a") == "./,a/logo-48.png"
  expect url(File { ..logo, path: "a 2x, é?#%:.png" }, "") == "a%202x%2C%20%C3%A9%3F%23%25%3A.png"
}

test "each kind of loading has its attribute" {
  (loading, written) =
    each((Loading.lazy, ` loading="lazy"`), (:eager, ""), (:priority, ` fetchpriority="high"`))
  expect img_attributes(logo, "", Options { loading })
    == ` alt="" width="48" height="24"` + written + ` src="/logo-48.png"`
}

test "a quote can't end an attribute" {
  expect attribute("alt", `"><script>&`) == ` alt="&quot;&gt;&lt;script&gt;&amp;"`
}
