<style>
.spots .badge, .spots .score { fill: #00703c }
/* These are wide because a spot is often on a panel's edge, which cuts off half of its line. */
.spot { fill: none; stroke: #4dff9f; stroke-width: 24; stroke-dasharray: 60 90; stroke-linecap: round }
.casing { fill: none; stroke: #004d2a; stroke-width: 44; stroke-dasharray: 60 90; stroke-linecap: round }
</style>
