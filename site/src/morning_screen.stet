// One morning.
import locale
import ../../src/mornings
import ./layout { Shell }
import ./posts_panel { PostsPanel }

view MorningScreen(id: Text) at "/mornings/{id}" in Shell {
  live morning = await Server.mornings.overview(id)

  <title>"{@morning.details.site}, {locale.date(@morning.details.date)}"</title>
  <header>
    <hgroup>
      <h1>{@morning.details.site}</h1>
      <p>{locale.date(@morning.details.date, :full)}</p>
    </hgroup>
  </header>
  <PostsPanel morning={@morning}/>
}
