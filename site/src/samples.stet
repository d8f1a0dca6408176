// Three made-up sites, each of which is slow for its own reason.
const news_table: Str = embed "samples/news.csv"
const shop_table: Str = embed "samples/shop.csv"
const app_table: Str = embed "samples/app.csv"

pub table Sample | title: Str        | trouble: Str                               | text: Str {
  news           | "Local newspaper" | "Other people's scripts hold up the paint" | news_table
  shop           | "Pottery shop"    | "Too many photos for six connections"      | shop_table
  app            | "Dashboard app"   | "Each script discovers the next"           | app_table
}
