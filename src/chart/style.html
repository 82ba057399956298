<style>
text { font: 13px Helvetica, Arial, "Liberation Sans", sans-serif; fill: #1d2733 }
path { fill-rule: evenodd }
.title { font-size: 28px; font-weight: bold }
.heading { font-size: 17px; font-weight: bold }
.tick { font-size: 11px; fill: #566372 }
.quiet { fill: #566372 }
.bold { font-weight: bold }
.middle { text-anchor: middle }
.end { text-anchor: end }
.rule { stroke: #dfe2e6 }
.badge { fill: #c92414; stroke: #fff }
.rank { font-size: 12px; font-weight: bold; fill: #fff }
.score { fill: #e02d1b }
.snow { fill: #8fa3ba }
.bracket { fill: #9aa7b5 }
.border { fill: none; stroke: #9aa7b5 }
.uncharted { fill: #e2dfd8 }
/* These are drawn at a tenth of their size. */
.grid { fill: none; stroke: #1d2733; stroke-opacity: .1; stroke-width: 8 }
.pass { fill: none; stroke: #1d2733; stroke-width: 9 }
.raised { fill: none; stroke: #ffb400; stroke-width: 26; stroke-dasharray: 45 30 }
.moved { fill: none; stroke: #ff9df6; stroke-width: 26; stroke-dasharray: 1 49; stroke-linecap: round }
.rim { fill: none; stroke: #6d0b66; stroke-width: 42; stroke-dasharray: 1 49; stroke-linecap: round }
.gap { fill: #ffd24d; stroke: #1d2733; stroke-width: 12 }
.patch { fill: none; stroke: #e02d1b; stroke-width: 20; pointer-events: all;
  stroke-linejoin: round; stroke-linecap: round }
</style>
