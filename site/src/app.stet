import ./views/queue_screen { QueueScreen }

view Page() {
  <div class="page">
    <header class="masthead">
      <hgroup>
        <h1>"Ready for Which Lesson"</h1>
        <p>"Volunteers’ Samoan sentences, each placed where learners can first read it"</p>
      </hgroup>
    </header>
    <main>
      <QueueScreen/>
    </main>
  </div>
}
