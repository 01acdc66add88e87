form { max-width: none }
.toolbar { align-items: end }
.toolbar > span { padding-block: .4rem }
.overtaken p { flex: 1 1 14rem; margin: 0; overflow-wrap: anywhere }
.tag { white-space: normal; overflow-wrap: anywhere }
.lines[inert] { opacity: .6 }
.lines input { width: 100%; min-width: 0 }
