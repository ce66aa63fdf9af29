.relative-menu { width: 100% }
.chosen { overflow: hidden; text-overflow: ellipsis; white-space: nowrap }
.chosen + small { margin-right: auto; white-space: nowrap }
