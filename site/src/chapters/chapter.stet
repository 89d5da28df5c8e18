// The essay's chapters, and the frame that each one goes in.
pub table Chapter | title: Str {
  bars            | "Four bars and four pins"
  assemblies      | "Two ways to close the loop"
  guess           | "Spin, rock or jam?"
  curves          | "A pen on the coupler"
  pushing         | "Where the push is wasted"
  mapping         | "A map of motions"
  timing          | "Slow out, quick back"
  tuning          | "Tune a wiper"
}

pub view Section(chapter: Chapter, children: view()) {
  <section id="chapter-{chapter.name}" aria-label={chapter.title}>
    <h2><span>"{Int(chapter) + 1}"</span> " {chapter.title}"</h2>
    children()
  </section>
}
