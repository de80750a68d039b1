/* Its row has to wrap, for when there isn't this much room. */
input { flex: 1; min-width: 100px }
