import icons { Icon }

pub view IconButton(icon: icons.Drawing, label: Literal, ...button) {
  <button type="button" class="icon ghost" aria-label={label} data-tip={label} ...>
    <Icon name={icon}/>
  </button>
}
