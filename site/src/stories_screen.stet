// Every story that has been filed, to search and filter. The server sends a page at a time.
import icons { Icon }
import locale
import extra/data_table { Column, DataTable, FilterOption, Query }
import ../../src/stories { Brief }
import ../../src/story { Status }
import ../../src/topics { Topic }
import ./newsroom { Newsroom }
import ./story_parts { StatusBadge, status_label }

view StoriesScreen(
  edit search: Text = "",
  edit filter: Text = "",
  edit sort: Text = "",
  edit page: Int = 1,
  edit page_size: Int = 25,
) at "/desk/stories" in Newsroom {
  live all_topics = await Server.topics.list()
  live found = await Server.stories.list(Query {
    search: @search,
    filter: @filter,
    sort: @sort,
    page: @page,
    page_size: @page_size,
  })

  live query = Query {
    search: @search,
    filter: @filter,
    sort: @sort,
    page: @page,
    page_size: @page_size,
  }

  live columns = columns_for(@all_topics)
  live table = data_table.table(
    @found.rows,
    story => story.id,
    @columns,
    @query,
    default_sort: "-appears_at",
    server_total: @found.total,
    is_loading: @found.query != @query,
    own_filters: ["mine"],
    on.query: (@search, @filter, @sort, @page, @page_size) = value.parts(),
  )

  <title>"Stories"</title>
  <header>
    <h1>"Stories"</h1>
    <a class="button primary" href="/desk/stories/new">
      <Icon name={icons.pen_line}/>"File a story"
    </a>
  </header>
  <DataTable table={@table} label="Stories" empty="Nobody has filed a story yet.">
    view cell(story, field) { <Cell story={story} field={field}/> }
    view filters() {
      is_only_mine = @query.filter_value("mine") == "yes"
      <button
        aria-pressed={is_only_mine}
        on.click={@table.show(
          @query.with_filter_value("mine", if is_only_mine { "" } else { "yes" })
        )}
      >
        "Only mine"
      </button>
    }
  </DataTable>
}

fn columns_for(all_topics: [Topic]) -> List<Column> {
  topic_options = all_topics.map(topic => FilterOption { value: topic.id, label: topic.name })
  status_options = Status.all.map(it => FilterOption { value: it.name, label: status_label(it) })
  [
    data_table.column("headline", "Headline", sortable: false, cell_class: "wrap"),
    data_table.column("status", "Status", sortable: false, options: status_options),
    data_table.column("topic", "Topic", sortable: false, options: topic_options),
    data_table.column("author", "Writer", sortable: false),
    data_table.column("appears_at", "Appears"),
    data_table.column("expires_at", "Expires"),
  ]
}

view Cell(story: Brief, field: Str) {
  match field {
    "headline" => <a class="row-link headline" href="/desk/stories/{story.id}">{story.headline}</a>
    "status" => <StatusBadge status={story.status}/>
    "topic" => "{story.topic}"
    "author" => "{story.author}"
    "appears_at" => "{locale.date_time(story.appears_at)}"
    else => "{locale.date_time(story.expires_at)}"
  }
}
