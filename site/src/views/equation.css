.equation { font: 1.2rem/1.3 var(--font-book); overflow-wrap: anywhere }
.result { display: inline-block }
sub, sup { font-size: max(0.7em, 0.7rem) }
sub { line-height: 0 }

/* An exponent takes up room, so that a root in it has a height and no bar above runs through it. */
sup { line-height: 1.15 }

/* A line only breaks inside a power that's too long for it. */
.power, sup { display: inline-block }

/* A raise of whole pixels keeps the base level with the letters beside it. */
sup { vertical-align: round(0.55em, 1px) }

.fraction { position: relative; display: inline-grid; margin: 0 0.1em; vertical-align: middle; text-align: center }
.fraction > span { padding: 0.05em 0.2em }
.fraction > span:first-child { padding-bottom: 0.15em; border-bottom: 1px solid }

.tall-brackets {
  display: inline-block;
  margin: 0 0.1em;
  padding: 0 0.3em;
  border-inline: 1.5px solid;
  border-radius: 0.5em / 50%;
}
.tall-brackets + sup { vertical-align: 1.3em }

.root { display: inline-flex; margin-top: 0.1em; vertical-align: middle }
.root > small { width: 0; font-size: 0.55em; color: inherit }
sup .root { vertical-align: text-bottom }
sup .root > small { width: auto; margin: -0.2em -0.35em 0 0.1em; font-size: 0.55rem }
sup .root > small:empty { margin: 0 }
.root > span { position: relative; margin-left: 0.65em; padding: 0.05em 0.15em 0; border-top: 1px solid }
.root svg { position: absolute; top: -0.5px; right: 100%; width: 0.6em; height: 100%; overflow: visible }
.root path { fill: none; stroke: currentColor; vector-effect: non-scaling-stroke }
